// Files that begin with a checksum, so that damage is noticed.
import bytes { Anywhere, Bytes }
import io
import sha256 { Sha256 }

const checksum_size = 32

// `label` says what the file is about. The checksum covers it, so another's contents won't pass.
pub data CheckedFile { path: Path, label: Text }

pub type Contents<T> = intact(T) | missing | damaged

pub fn CheckedFile.load<T: Bytes<Anywhere> + Owned>(self) -> Contents<T> {
  saved = io.read(@path) catch io.Error { reason: :missing, .. } { return :missing }
  body = saved.slice(checksum_size, saved.size) else return :damaged
  if not saved.starts_with(@checksum(body)) { return :damaged }
  :intact(bytes.try_decode<T>(body) else return :damaged)
}

// A kill or a power cut leaves the old contents or the new.
pub fn CheckedFile.save<T: Bytes<Anywhere>>(self, value: T) {
  body = bytes.encode(value)
  io.save(@path, concat([@checksum(body), body]))
}

fn CheckedFile.checksum(self, body: [u8]) -> [u8; checksum_size] {
  var hash = Sha256.new()
  hash.add(sha256.sha256(@label))
  hash.digest_with(body)
}
