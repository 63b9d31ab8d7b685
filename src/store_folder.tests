import system { FakeDisk }

with Fs, Disk, FileInfo, FileControl = FakeDisk.new()

test "a file's path leads to the file of that name in the held folder" {
  io.make_folders("db")
  (folder, which) = (open("db"), each(StoreFile.all))
  io.save(folder.path_of(which), "saved")
  expect folder.held.read_text(which.file_name) == "saved"
}
