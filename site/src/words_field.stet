// A form's field called "words", with a count of characters that matches the server's.
import ../../share/wording { Fit, Limits, characters }

pub view WordsField(label: Str, limits: Limits, edit typed: Text, ...textarea) {
  live fit = limits.fit(@typed)

  <div class="words-field">
    <label>
      {label}
      <textarea
        name="words"
        value={edit @typed}
        required={limits.shortest > 0}
        autofocus
        ...
      ></textarea>
    </label>
    <small class={if @fit is :too_long(_) { "danger" } else { "muted" }}>
      {room_left(@fit)}
    </small>
  </div>
}

// A blank field isn't called too short, since its writer may not have begun.
fn room_left(fit: Fit) -> Text {
  match fit {
    :fits(_, room) | :blank(room) => "{characters(room)} left"
    :too_short(lack) => "{characters(lack)} too short"
    :too_long(excess) => "{characters(excess)} too long"
  }
}
