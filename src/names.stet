// What a person's name may be.
import calls
import unicode
import ./state { UserName }

// A name goes into a mail's sentences, so it has no line break or other control character. A saved
// name may be older than this rule, and so is only a UserName.
pub type NewName = UserName where not it.chars.any(c => c.is_unsafe_to_print())

pub fn checked(name: UserName) -> NewName {
  NewName.of(name)
    else fail calls.invalid("Enter a name of one line, with no control characters.", field: "name")
}

// A saved name as a mail gives it.
pub fn on_one_line(name: Str) -> Text {
  unicode.split_where(name, c => c.is_unsafe_to_print()).filter(it => not it.is_empty()).join(" ")
}
