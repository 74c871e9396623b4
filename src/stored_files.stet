// Reads a stored log or report a chunk at a time. server/attachments can only send a file to a
// client, and leaves reading one to server/blobs, which no other module here imports.
import error
import server/attachments
import server/blobs
import ./state { database }

const chunk_bytes = 65_536

pub type Reader { blob: blobs.Blob, position: Int = 0 }

pub fn Reader.new(file: attachments.File) -> Reader { Reader { blob: file.blob } }

// Returns none at the file's end, and fails if the disk has less of it than was stored.
pub fn Reader.next(edit self) -> List<u8>? {
  if @position == @blob.size { return none }
  end = min(@position + chunk_bytes, @blob.size)
  var chunk = List<u8>()
  blobs.read(database.upload_folder(), @blob, @position, end, bytes => chunk.extend(bytes))
  if chunk.size != end - @position { fail error.other("a stored file is cut short") }
  @position = end
  chunk
}
