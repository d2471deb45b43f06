// When an announcement may be refused. This is only for proofs.
part of state

// Whether what this refusal says of an announcement is true.
pub spec fn State.justifies_refusal(
  self,
  refusal: Refusal,
  project: ProjectId,
  id: UploadId,
  number: PartNumber,
  size: ByteCount,
) -> Bool {
  if not @has_open(project, id) { return refusal is :no_upload }

  replaced = @reserved_for(id, number)
  match refusal {
    :over_project_limit(owner, figures, requested) => owner == project
      and requested == size
      and is_less_reserved(figures, @projects.row(project), replaced)
      and not has_room(figures, size)
    :over_department_limit(owner, figures, requested) => owner == project.department
      and requested == size
      and is_less_reserved(figures, @departments.row(project.department), replaced)
      and not has_room(figures, size)
    :too_many_parts(limit) => limit == @policy.max_parts and @part_count(project) >= limit
    else => false
  }
}

spec fn has_room(held: Quota?, size: Int) -> Bool {
  held is some(it) and it.stored + it.reserved + size <= it.limit
}

// What a new announcement of this part would give back.
spec fn State.reserved_for(self, id: UploadId, number: PartNumber) -> Int {
  @parts.keys_in(:under((id, number))).sum(key => @reserved_at(key))
}

spec fn State.reserved_at(self, key: PartKey) -> Int {
  if @parts.row(key) is some(part) and part.status is not :stored(_, _) { part.size } else { 0 }
}

spec fn State.part_count(self, project: ProjectId) -> Int {
  @parts.rows_with(it => it.project, project).size()
}

// Whether both of the project's quotas are as they were, but with this much less reserved.
spec fn State.has_released(self, before: State, project: ProjectId, size: Int) -> Bool {
  is_less_reserved(@projects.row(project), before.projects.row(project), size)
    and is_less_reserved(
      @departments.row(project.department),
      before.departments.row(project.department),
      size,
    )
}

spec fn is_less_reserved(held: Quota?, earlier: Quota?, size: Int) -> Bool {
  held?.limit == earlier?.limit
    and held?.stored == earlier?.stored
    and (held?.reserved else 0) == (earlier?.reserved else 0) - size
}
