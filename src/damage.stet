// The ways in which a packed file can be refused.

pub table Damage | message: Str {
  not_packed     | "the input isn't a packed triangle file"
  wrong_version  | "the input was packed by a later version of tripack"
  bad_checksum   | "the input is damaged: its checksum doesn't match"
  malformed      | "the input is damaged: its contents make no sense"
  wrong_result   | "the input didn't unpack to the file that was packed"
}
