// The ways in which a packed file can be refused.

pub table Damage | message: Str {
  not_packed     | "it isn't a packed triangle file"
  wrong_version  | "it was packed by a later version of tripack"
  bad_checksum   | "it's damaged: its checksum doesn't match"
  malformed      | "it's damaged: its contents make no sense"
  wrong_result   | "it didn't unpack to the file that was packed"
}
