// Refusing a request for what it has in one field.
import error

// A 400 that names the field. The reason follows that name, as in "is used twice".
pub fn invalid(field: Str, take reason: error.Sentence, code: error.Sentence = "") -> error.Error {
  error.with_field(error.bad_request(reason, code), field)
}
