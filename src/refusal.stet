// The reasons for refusing a request, and their wording. A refused request changes nothing.
import ./names { Name, PartVersion, ProjectId }
import ./quota { ByteCount, Quota }

pub type Refusal =
  | over_project_limit(project: ProjectId, quota: Quota, requested: ByteCount)
  | over_department_limit(department: Name, quota: Quota, requested: ByteCount)
  | below_use(project: ProjectId, quota: Quota, requested: ByteCount)
  | too_many_uploads(limit: Int)
  | too_many_parts(limit: Int)
  | no_project(Name)
  | no_upload
  | no_object
  | bad_range(size: Int)
  | name_taken
  | missing_part(PartVersion)
  | replaced_part(named: PartVersion, later: PartVersion)
  | repeated_part(PartVersion)
  | damaged_part(PartVersion)
  | already_stored(PartVersion)
  | wrong_size(announced: ByteCount)
  | taken_over(PartVersion)

// This is what follows ERR in the reply. README.md explains each one.
pub Refusal is Shown {
  fn text(self) -> Text {
    match self {
      :over_project_limit(project, held, requested) =>
        "over_limit project {project} {held} requested={requested}"
      :over_department_limit(department, held, requested) =>
        "over_limit department {department} {held} requested={requested}"
      :below_use(project, held, requested) =>
        "below_use project {project} {held} requested={requested}"
      :too_many_uploads(limit) => "too_many_uploads limit={limit}"
      :too_many_parts(limit) => "too_many_parts limit={limit}"
      :no_project(name) => "no_project {name}"
      :no_upload => "no_upload"
      :no_object => "no_object"
      :bad_range(size) => "bad_range size={size}"
      :name_taken => "name_taken"
      :missing_part(named) => "missing_part {named}"
      :replaced_part(named, later) => "replaced_part {named} by {later}"
      :repeated_part(named) => "repeated_part {named}"
      :damaged_part(named) => "damaged_part {named}"
      :already_stored(named) => "already_stored {named}"
      :wrong_size(announced) => "wrong_size announced={announced}"
      :taken_over(named) => "taken_over {named}"
    }
  }
}
