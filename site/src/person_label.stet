// How a storekeeper is shown someone, at the counter and in the list of turns. Anyone can take any
// name, so it always comes with their address.

pub view PersonLabel(name: Str, email: Str) {
  <span class="person"><span>{name}</span> <small class="muted">{email}</small></span>
}

// The name has to come last in a sentence, since it could imitate or reverse whatever follows it.
pub fn person_text(name: Str, email: Str) -> Text { "{email} ({name})" }
