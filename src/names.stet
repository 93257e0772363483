// What a person's name may be.
import ./state { UserName }

// A name goes into a mail's sentences, so it has no line break or other control character. A saved
// name may be older than this rule, and so is only a UserName.
pub type NewName = UserName where not it.chars.any(c => c.is_unsafe_to_print())
