// A form's field called "words", with a count of characters that matches the server's.
import ../../share/wording { Limits }

pub view WordsField(label: Str, limits: Limits, edit typed: Text, ...textarea) {
  live length = wording.length(wording.tidied(@typed))

  <div class="words-field">
    <label>
      {label}
      <textarea
        name="words"
        value={edit @typed}
        required={limits.shortest > 0}
        autofocus
        ...
      ></textarea>
    </label>
    <small class={if @length > limits.longest { "danger" } else { "muted" }}>
      {room_left(@length, limits)}
    </small>
  </div>
}

fn room_left(length: Int, limits: Limits) -> Text {
  if length > limits.longest { return "{characters(length - limits.longest)} too long" }
  if 0 < length < limits.shortest { return "{characters(limits.shortest - length)} too short" }
  "{characters(limits.longest - length)} left"
}

fn characters(count: Int) -> Text { count.with_noun("character", "characters") }
