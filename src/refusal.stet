// An error that names feeds. It has the shape of the library's errors, which can't hold names.
import json { Json }
import server/http { Response }
import ./names { FeedId }

pub data Refusal is Json { error: Text, message: Text, feeds: List<FeedId>? = none }

pub fn refuse(status: u16, body: Refusal) -> Response { http.json(status, json.encode(body)) }
