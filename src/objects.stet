// The routes that write and read one file.
import codec
import error
import server/attachments
import server/http { Created, Request, Response, SignedIn }
import server/rules
import server/verbs { Verbs }
import ./entry { Entry }
import ./state { database }
import ./version { Content, MediaType, Name, Tags, VersionId }

const max_upload_bytes = 5 << 30

pub fn add_routes(edit router: http.Router<Text>) {
  router.with(http.Options { max_body: max_upload_bytes, stream_body: true }, group => {
    group.write_stream("PUT /objects/*", upload)
  })

  router.stream("GET /objects/*", download)
  router.write("DELETE /objects/*", delete)
}

fn name_in(path: http.Rest) -> Name {
  error.check_field(
    "name",
    Name.of(path.text),
    "must have at most 1,024 bytes, no control characters, and no segment that's empty, . or ..",
  )
}

// If it were ignored, `?tags=hold` would store a version without the tag that protects it, and
// `?version=3` on a delete would hide the whole file.
fn refuse_parameters(request: Request, except: Str? = none) {
  query = request.target().cut('?').1 else return
  if query.split('&').any(pair => not pair.is_empty() and pair.cut('=').0 != except) {
    fail error.new(400, code: "unknown_parameter")
  }
}

data UploadQuery is http.Query { tag: Tags = [] }
data UploadHeaders is http.Header { content_type: MediaType = "application/octet-stream" }

fn upload(
  caller: SignedIn<Text>,
  edit out: http.Stream,
  request: Request,
  path: http.Rest,
  query: UploadQuery,
  headers: UploadHeaders,
) {
  refuse_parameters(request, except: "tag")
  name = name_in(path)

  // The library holds an upload back while its owner has files waiting to be freed, which would
  // last for the whole of a large cleanup. There are no quotas by owner, so each upload is its own.
  owner = codec.hex(Random.bytes(8))
  attachments.receive(
    request,
    rules.caller(caller),
    database.upload_folder(),
    max_upload_bytes,
    edit out,
    database,
    (_, _) => owner,
    (state, tx, file) => {
      content = Content { file, media_type: headers.content_type }
      (id, version) = state.upload(name, content, query.tag, tx.now)
      Created(Entry(name, id, version)).respond()
    },
  )
}

data DownloadQuery { version: VersionId? }
DownloadQuery is http.Query { null_is_none = false }

fn download(
  _: SignedIn<Text>,
  edit out: http.Stream,
  request: Request,
  path: http.Rest,
  query: DownloadQuery,
) {
  refuse_parameters(request, except: "version")
  name = name_in(path)
  version = database.read(request, state => match query.version {
    some(id) => error.found(state.versions.get((name, id)))
    none => error.found(state.current(name)).1
  })

  content = version.content else fail error.new(404, code: "deleted")
  file_name = name.cut_last('/').1 else name
  attachments.send(
    request,
    database.upload_folder(),
    content.file,
    content.media_type,
    file_name,
    edit out,
  )
}

fn delete(caller: SignedIn<Text>, request: Request, path: http.Rest) -> Response {
  refuse_parameters(request)
  name = name_in(path)
  database.write(request, caller, (state, tx) => {
    (id, marker) = state.delete(name, tx.now)
    http.json_of(200, Entry(name, id, marker))
  })
}
