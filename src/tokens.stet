// Reads the tokens that tools or controllers sign in with.
import json
import settings
import server/config
import ./wire

// Fails if a token is too long for a hello, since its owner could never sign in. That's checked
// first, as the library's own message gives a far higher limit.
pub fn from_env(variable: Literal) -> config.Tokens {
  if settings.secret(variable) is some(value)
      and token_sizes(value.expose()).any(size => size > wire.max_token_size) {
    fail config.invalid(variable, "a token can be at most {wire.max_token_size} bytes")
  }

  config.tokens_from_env(variable)
}

// The library keeps only hashes, so this reads both of its forms again: `name:token` pairs, and a
// JSON object from each token to its name. Whatever is malformed is left for it to report.
fn token_sizes(value: Str) -> List<Size> {
  if value.trim_start().starts_with("\{") {
    json.parse(value).root().entries().map(member => member.name.size) catch json.Error(_) { [] }
  } else {
    value.split(',').filter_map(pair => pair.cut(':').1?.size)
  }
}
