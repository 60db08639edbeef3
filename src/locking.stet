// Makes runs of `pack --backup` take turns.
import file_details
import io
import ./outputs { Output }

// Waits for any other `pack --backup` that could replace one of these files between our look and
// our save. A save makes a new file, so it's their folders that are locked. Every run takes those
// in the same order, and each just once, whatever it's called, or it could wait forever.
pub fn take_turn(files: [Output]) -> List<io.Lock> {
  var by_folder = Map<(Int, Int), Output>()
  for file in files {
    folder = with_folder_to_lock(file, it => file_details.metadata_of(it)) else continue
    by_folder[(folder.device, folder.inode)] = file
  }

  by_folder.entry_list()
    .sorted_by(it => it.key)
    .filter_map(it => with_folder_to_lock(it.value, folder => folder.lock()))
}

// Calls `f` with the folder that `file` is really in, though it needn't exist. A folder that
// can't be locked is used without, and if it can't be used at all, a later step names the file.
fn with_folder_to_lock<T: Owned>(file: Output, f: fn(io.Folder) -> T fails io.Error) -> T? {
  file_details.with_parent(
    file_details.resolve_link(file.path),
    (folder, _) => f(folder),
  ) catch io.Error {
    reason: :missing | :not_folder | :invalid | :denied | :read_only | :unsupported,
    ..,
  } {
    return none
  }
}
