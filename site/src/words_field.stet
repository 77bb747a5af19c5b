// A form's field called "words", with a count of characters that matches the server's.
import ../../share/wording { Limits }

pub view WordsField(label: Str, limits: Limits, edit typed: Text, ...textarea) {
  live words: Text = wording.tidied(@typed)

  <div class="words-field">
    <label>
      {label}
      <textarea
        name="words"
        value={edit @typed}
        required={limits.shortest > 0}
        autofocus
        ...
      ></textarea>
    </label>
    <small class={if @words.char_count() > limits.longest { "danger" } else { "muted" }}>
      {room_left(@words, limits)}
    </small>
  </div>
}

fn room_left(words: Str, limits: Limits) -> Text {
  (room, length) = (limits.longest - words.char_count(), wording.length(words))
  if room < 0 { return "{characters(-room)} too long" }
  if 0 < length < limits.shortest { return "{characters(limits.shortest - length)} too short" }
  "{characters(room)} left"
}

fn characters(count: Int) -> Text { count.with_noun("character", "characters") }
