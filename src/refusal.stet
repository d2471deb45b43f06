// Why a request was refused. A refused request changes nothing.

pub type Refusal =
  | no_upload                     // The project has no such open upload.
  | too_many_uploads(limit: Int)  // The project has as many open uploads as it may.

// This is what follows ERR in the reply.
pub Refusal is Shown {
  fn text(self) -> Text {
    match self {
      :no_upload => "no_upload"
      :too_many_uploads(limit) => "too_many_uploads limit={limit}"
    }
  }
}
