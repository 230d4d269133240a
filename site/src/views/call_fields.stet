// The words of a sentence that say which calls it covers, as in "French calls about claims".
import ../rules/people { Language, Topic }

// `owner` names the sentence, as "clause 2" does.
pub view CallFields(
  owner: Str,
  language: Language?,
  topic: Topic?,
  on.language: Language?,
  on.topic: Topic?,
) {
  <select aria-label="Callers of {owner}" value={language} on.change={on.language(value)}>
    <option value="">"all calls"</option>
    for choice in Language.all {
      <option value={choice.name}>"{choice.label} calls"</option>
    }
  </select>
  "about"
  <select aria-label="Topic of {owner}" value={topic} on.change={on.topic(value)}>
    <option value="">"anything"</option>
    for choice in Topic.all { <option value={choice.name}>{choice.name}</option> }
  </select>
}
