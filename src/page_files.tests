import system { FakeDisk }
import ./plan

// Each test in this file gets a new one.
with Fs, Disk, FileInfo, FileControl = FakeDisk.new()

fn volume_of(plan_text: Str) -> Volume { Volume(plan.parse(plan_text), :square, :back) }

test "a save that fails at the keys leaves no old keys, and no first page" {
  save(volume_of("easy 4"), "out")
  Fs.max_file_size = 50_000
  expect save(volume_of("easy 4 from 2000"), "out") fails io.Error { reason: :too_large, .. }
  expect not io.exists("out/page-008.svg") and not io.exists("out/page-001.svg")
}
