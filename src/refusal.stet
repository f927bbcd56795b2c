// Why a line wasn't carried out, in words for the player who sent it. The change that fails with
// one is dropped whole, so nobody else hears anything of it.
pub data Refusal { reason: Text }

pub fn refusal(take reason: Text) -> Refusal { Refusal { reason } }
