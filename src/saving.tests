import system { Disk, FakeDisk, Fs }
import unix { FileControl, FileInfo }

with Fs, Disk, FileInfo, FileControl = FakeDisk.new()

test "looking ahead changes no file, and leaves none behind" {
  io.save("planes.json", "old")
  before = (io.list("."), copy Fs.files)
  look_ahead(each("planes.json", "new.json"))
  expect (io.list("."), Fs.files) == before
}

test "a disk that fails for a moment isn't a reason to refuse, and the old file is kept" {
  io.save("planes.json", "old")
  Fs.failing_calls = [each(0..20)]
  look_ahead("planes.json")
  expect Fs.files["planes.json"] == "old".bytes
}
