// One input's new file, which takes its bytes in pieces, in any order.
import io
import system { FileId }

// If the file's name is taken, nothing is written. The bytes are compared with the ones that are
// there, so that a run that was cut short can be repeated.
pub type Use = write | compare

const compared_size = 64 * 1024

// Any core can use this, for as long as the file is open.
pub data NewFile { id: FileId, use: Use }

// Fails with `exists` if the bytes differ.
pub fn NewFile.put(self, at: Size, bytes: [u8]) {
  match @use {
    :write => @id.write_at(at, bytes)
    :compare => {
      var found = List.filled(min(bytes.size, compared_size), u8(0)), done: Size = 0
      for part in bytes.chunks(compared_size) {
        size = @id.read(at + done, edit found[..part.size])
        if found[..size] != part { fail system.FsError.exists }
        done += part.size
      }
    }
  }
}

// Call this once all `size` bytes have been put.
pub fn NewFile.end_at(self, size: Size) {
  if @use is :compare and @id.size() != size { fail system.FsError.exists }
}

// Puts all of the file's bytes, in place of any that were put before.
pub fn NewFile.put_whole(self, bytes: [u8]) {
  @put(0, bytes)
  if @use is :write and @id.size() > bytes.size { @id.resize(bytes.size) }
  @end_at(bytes.size)
}

// Fails with `exists` unless the two files have the same bytes.
pub fn compare_files(staged: io.File, taken: io.File) {
  target = NewFile { id: taken.handle.id(), use: :compare }
  var size: Size = 0
  {
    staged.read_with(part => {
      target.put(size, part)
      size += part.size
    })

    target.end_at(size)
  } catch system.FsError(reason) {
    fail taken.error(reason)
  }
}
