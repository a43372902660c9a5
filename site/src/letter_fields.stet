// What's asked whenever a letter is recorded, from a sponsor's story or from a mailing.
import ../../share/news { Channel }
import ./parts { Field }

pub view LetterFields(suggested: Channel = :email) {
  <div class="side-by-side">
    <label>
      "How you told them"
      <select name="channel" value={suggested.name}>
        for channel in Channel.all { <option value={channel.name}>{channel.label}</option> }
      </select>
    </label>
    <Field label="Note (optional)" name="note" autocomplete="off"/>
  </div>
}
