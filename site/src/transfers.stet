// The files that the page opens and saves.
import browser
import widgets/toasts
import ./airline { Airline }
import ./commands
import ./importing { BadSheet }
import ./refusal { Refusal }
import ./replacing
import ./sheets
import ./workbook

// The most parts that an airline can have take up far less than this.
const max_file_bytes = 2_000_000

pub fn download_order(name: Str, quantities: [Size]) {
  Files.download(File([sheets.write_order(workbook.parts, quantities, workbook.charge)], name))
}

pub fn download_parts() {
  Files.download(File([sheets.write_parts(workbook.parts, workbook.fleets)], "parts.csv"))
}

pub fn download_backup() {
  Files.download(File([workbook.backup()], "spares-backup.json"))
}

pub action import_parts(file: File) {
  queue if running

  text = await read(file) else return
  commands.import_parts(text) catch problem {
    complain(file, match problem {
      BadSheet(sheet) => sheet.reason
      Refusal(refusal) => refusal.explain()
    })
  }
}

pub action open_backup(file: File) {
  queue if running

  text = await read(file) else return
  restored = Airline.from_json(text) else return complain(file, "It isn't a backup from this page.")
  replacing.open_backup(restored, Files.name(file))
}

fn read(file: File) -> Text? {
  if Files.size(file) > max_file_bytes {
    complain(file, "It's too large.")
    return none
  }

  text = await Files.read_text(file)
  if text is none {
    complain(file, "It isn't UTF-8 text. From a spreadsheet, save it as CSV UTF-8.")
  }

  text
}

fn complain(file: File, reason: Str) {
  toasts.show("Nothing was taken from “{Files.name(file)}”. {reason}", kind: :error, duration: 15s)
}
