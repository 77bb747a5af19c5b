test "an upgraded step loses nothing but a remark that can't be seen" (drawn: StepV1) {
  (words, is_seen) = each(("Done", true), ("\u{200b}x", true), ("\u{200b}\n\u{ad}", false))
  now = Step.upgrade(StepV1 { ..drawn, words })
  expect now.words == if is_seen or drawn.action is :raise | :pass_up { words } else { "" }
  expect (now.action, now.at, now.stage, now.promised_for)
    == (drawn.action, drawn.at, drawn.stage, drawn.promised_for)
  expect (now.by_id, now.holder_id) == (drawn.by_id, drawn.holder_id)
  expect (now.by_name, now.holder_name, now.from_name)
    == (drawn.by_name, drawn.holder_name, drawn.from_name)
}
