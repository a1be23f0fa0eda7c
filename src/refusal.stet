// Why an entry was turned down, in words for the dispatcher.
pub data Refusal { message: Text }

pub fn Refusal.new(message: Str) -> Refusal { Refusal { message } }
