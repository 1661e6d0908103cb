// The routes that write and read one file.
import error
import server/attachments
import server/http { Created, Request, SignedIn }
import server/rules
import server/verbs { Verbs }
import ./entry { Entry }
import ./state { database }
import ./version { Content, MediaType, Name }

const max_upload_bytes = 5 << 30

pub fn add_routes(edit router: http.Router<Text>) {
  router.with(http.Options { max_body: max_upload_bytes, stream_body: true }, group => {
    group.write_stream("PUT /objects/*", upload)
  })
}

data UploadHeaders is http.Header { content_type: MediaType = "application/octet-stream" }

fn upload(
  caller: SignedIn<Text>,
  edit out: http.Stream,
  request: Request,
  path: http.Rest,
  headers: UploadHeaders,
) {
  name = error.check_field(
    "name",
    Name.of(path.text),
    "must have at most 1,024 bytes, no control characters, and no segment that's empty, . or ..",
  )

  attachments.receive(
    request,
    rules.caller(caller),
    database.upload_folder(),
    max_upload_bytes,
    edit out,
    database,
    (_, tx) => tx.caller_id,
    (state, tx, file) => {
      content = Content { file, media_type: headers.content_type }
      (id, version) = state.add_version(name, content, tx.now)
      Created(Entry(name, id, version)).respond()
    },
  )
}
