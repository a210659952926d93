// lockf counts from a position, which processes may have shared since before the trace began.
import report/printed { report_on }

type Process = Int where 0 <= it <= 2
type Step = seek(u8) | read(u8) | write(u8) | set_append(Bool) | open_again | lock

data Position { offset: Int = 0, appends: Bool = false }

const file_size = 1_000_000
const lockf = `fcntl(3</a>, F_SETLK, {l_type=F_WRLCK, l_whence=SEEK_CUR, l_start=0, l_len=1})`

test "lockf is shown on its true bytes or listed, and isn't listed straight after a seek" (
  inherited: (Process, Process, Process),
  steps: List<(Process, Step)>,
) {
  var positions = List.filled_by(3, at => Position { offset: 100 * at, appends: at == 2 })
  var position_of: List<Int> = [inherited.0, inherited.1, inherited.2]
  var lines: List<Text> = [`1 write(1, "hi", 2) = 2`]
  for at, (process, step) in steps {
    pid = process + 1
    if step is :open_again {
      position_of[process] = positions.size
      positions.push(Position {})
    }

    edit position = positions[position_of[process]]
    match step {
      :seek(offset) => {
        position.offset = offset
        lines.push("{pid} lseek(3</a>, {offset}, SEEK_SET) = {offset}")
      }
      :read(count) => {
        position.offset += count
        lines.push("{pid} read(3</a>, \"\"..., 999) = {count}")
      }
      :write(count) => {
        position.offset = if position.appends { file_size } else { position.offset + count }
        lines.push("{pid} write(3</a>, \"\"..., {count}) = {count}")
      }
      :set_append(appends) => {
        position.appends = appends
        lines.push(
          "{pid} fcntl(3</a>, F_SETFL, O_RDWR{if appends { "|O_APPEND" } else { "" }}) = 0"
        )
      }
      :open_again => lines.extend(["{pid} close(3</a>) = 0", "{pid} open(\"/a\", O_RDWR) = 3</a>"])
      :lock => {
        lines.push("{pid} {lockf} = -1 EAGAIN (x)")
        printed = report_on(lines)
        if printed.not_understood.has(lines.size) {
          expect not (steps.get(at - 1) is some((other, :seek(_) | :open_again))
            and other == process)
        } else {
          expect printed.paragraphs.last()?.line == lines.size
          expect printed.paragraphs.last()?.bytes.first == position.offset
        }
      }
    }
  }
}
