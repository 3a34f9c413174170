// A list of formats, as it's shown everywhere.
import ../../share/register { Name }

pub view FormatNames(names: [Name]) {
  <span class="formats">
    for i, name in names key i { <code>{name}</code> " " }
  </span>
}
