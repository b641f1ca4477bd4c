// Error responses that show the caller what was wrong, without putting that in the log.
import error { Error }
import json { Json }
import server/http { Request, Response }

pub fn with_detail<T: Json>(take failure: Error, detail: T) -> Error {
  error.with_attachment(failure, "detail", json.encode(detail).into_bytes())
}

data Detailed is Json { error: Text, message: Text, detail: json.RawJson }

pub fn respond(request: Request, failure: Error) -> Response {
  [("detail", encoded)] = failure.attachments() else return http.coded_errors(request, failure)
  detail = json.decode<json.RawJson>(encoded) catch _ { panic("a detail is JSON") }
  body = Detailed { error: failure.client_code(), message: failure.public_message(), detail }
  http.json(failure.status, json.encode(body))
}
