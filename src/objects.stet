// The routes that write and read one file.
import codec
import error
import server/attachments
import server/http { Created, Later, Request, Response, SignedIn }
import server/rules
import server/verbs { Verbs }
import ./entry { Entry }
import ./parameters
import ./state { database }
import ./version { Content, MediaType, Name, UploadTags, VersionId }

const max_upload_bytes = 5 << 30

pub fn add_routes(edit router: http.Router<Text>) {
  router.with(http.Options { max_body: max_upload_bytes, stream_body: true }, group => {
    group.write_stream("PUT /objects/*", upload)
  })

  router.stream("GET /objects/*", download)
  router.write("DELETE /objects/*", delete)
}

fn name_in(path: http.Rest) -> Name {
  error.check_field(
    "name",
    Name.of(path.text),
    "must have at most 1,024 bytes, no control characters, and no segment that's empty, . or ..",
  )
}

// What a write's headers ask, where `if_new` is `If-None-Match: *`. The library ignores them, so a
// handler has to refuse any that it doesn't obey.
type Condition = unconditional | if_new | unsupported

fn condition_of(request: Request) -> Condition {
  // Reading this one fails if it was sent twice.
  date = request.header_bytes("if-unmodified-since") catch _ { return :unsupported }
  if date is not none or request.header_bytes("if-match") is not none { return :unsupported }
  etags = request.header_bytes("if-none-match") else return :unconditional
  if etags == "*".bytes { :if_new } else { :unsupported }
}

fn unsupported_condition() -> error.Error {
  error.bad_request(
    "The only condition that a write may have is If-None-Match: * on an upload.",
    code: "unsupported_condition",
  )
}

data UploadQuery is http.Query { tag: UploadTags = [] }
data UploadHeaders is http.Header { content_type: MediaType = "application/octet-stream" }

fn upload(
  caller: SignedIn<Text>,
  edit out: http.Stream,
  request: Request,
  path: http.Rest,
  query: Later<UploadQuery>,
  headers: Later<UploadHeaders>,
) {
  parameters.refuse_unknown(request, ["tag"])
  condition = condition_of(request)
  if condition is :unsupported { fail unsupported_condition() }
  tags = query.read().tag
  media_type = headers.read().content_type
  name = name_in(path)

  // The library holds an upload back while its owner has files waiting to be freed, which would
  // last for the whole of a large cleanup. There are no quotas by owner, so each upload is its own.
  owner = codec.hex(Random.bytes(8))
  attachments.receive(
    request,
    rules.caller(caller),
    database.upload_folder(),
    max_upload_bytes,
    edit out,
    database,
    (_, _) => owner,
    (state, tx, file) => {
      if condition is :if_new
          and state.current(name) is some((_, current))
          and current.is_visible() {
        fail error.new(412, code: "exists")
      }

      content = Content { file, media_type }
      (id, version) = state.upload(name, content, tags, tx.now)
      Created(Entry(name, id, version)).respond()
    },
  )
}

data DownloadQuery { version: VersionId? }
DownloadQuery is http.Query { null_is_none = false }

fn download(
  _: SignedIn<Text>,
  edit out: http.Stream,
  request: Request,
  path: http.Rest,
  query: Later<DownloadQuery>,
) {
  parameters.refuse_unknown(request, ["version"])
  wanted = query.read().version
  name = name_in(path)
  version = database.read(request, state => match wanted {
    some(id) => error.found(state.versions.get((name, id)))
    none => error.found(state.current(name)).1
  })

  content = version.content else fail error.new(404, code: "deleted")
  file_name = name.cut_last('/').1 else name
  attachments.send(
    request,
    database.upload_folder(),
    content.file,
    content.media_type,
    file_name,
    edit out,
  )
}

fn delete(caller: SignedIn<Text>, request: Request, path: http.Rest) -> Response {
  parameters.refuse_unknown(request)
  if condition_of(request) is not :unconditional { fail unsupported_condition() }
  name = name_in(path)
  database.write(request, caller, (state, tx) => {
    (id, marker) = state.delete(name, tx.now)
    http.json_of(200, Entry(name, id, marker))
  })
}
