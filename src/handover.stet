// Clearing a leaver's desk. A director has to do that without being able to read what's on it, so
// this looks inside those rows itself, and returns nothing.
import server/private_rows { Private }
import ./signatures { Signature }
import ./trails { Problem, Problems, Step }

// Hands each open problem on to the holder whom the signature names.
pub fn clear_desk(edit problems: Problems, leaver_id: Str, signature: Signature) {
  claim every id: Text {
    is_kept_or_handed_on(leaver_id, signature, (old problems).row(id), problems.row(id))
  }

  // None is left behind.
  claim every id: Text {
    if trails.saved_in(old problems, id) is some(was)
        and was.is_open()
        and was.holder_id() == leaver_id {
      trails.saved_in(problems, id)?.holder_id() == signature.holder_id
    }
  }

  original = copy problems
  ids = original.all_with_key(it => it.desk, leaver_id).keys()
  for done, id in ids {
    invariant every key in ids[..done] {
      trails.saved_in(problems, key)?.holder_id() == signature.holder_id
    }

    invariant every key: Text {
      is_kept_or_handed_on(leaver_id, signature, original.row(key), problems.row(key))
    }

    stored = original.get(id) else panic("the index has just found it")
    var saved = copy (stored.read(private_rows.read_as(stored.owner)) else never)
    if not saved.is_open() or saved.holder_id() != leaver_id { panic("it's indexed by its desk") }
    saved.trail.push(signature.step(:hand_on, saved.stage_after(:hand_on)))
    problems.put(id, Private(saved.author_id, saved))
  }
}

// Either a row is unchanged, or it was open on the leaver's desk and has only gained the step that
// hands it on.
spec fn is_kept_or_handed_on(
  leaver_id: Str,
  signature: Signature,
  old_row: Private<Problem>?,
  new_row: Private<Problem>?,
) -> Bool {
  if identical(old_row, new_row) { return true }
  (some(before), some(after)) = (old_row, new_row) else return false
  was = trails.inside(before) else return false
  now = trails.inside(after) else return false
  was.is_open()
    and was.holder_id() == leaver_id
    and now.author_id == was.author_id
    and now.hurts_on == was.hurts_on
    and now.earlier_id == was.earlier_id
    and now.trail.size == was.trail.size + 1
    and now.trail[..was.trail.size] == was.trail
    and identical(now.newest(), Step {
      action: :hand_on,
      by_id: signature.by_id,
      at: signature.at,
      words: "",
      holder_id: signature.holder_id,
      stage: was.stage_after(:hand_on),
      by_name: signature.by_name,
      holder_name: signature.holder_name,
    })
}
