// Starts, opens and saves whole pictures.
import json
import widgets/dialog
import widgets/toasts
import ../rules/picture { Format, Picture }
import ../rules/readers { Readers }
import ../samples/great_wave
import ../samples/pearl_earring
import ./picking
import ./studio

pub table Sample | title: Str {
  wave           | "The Great Wave"
  pearl          | "Girl with a Pearl Earring"
}

// A new picture is for the same readers, so this and `start_blank` keep their settings.
fn picture_for(sample: Sample) -> Picture {
  var made = match sample {
    :wave => great_wave.paint()
    :pearl => pearl_earring.paint()
  }

  made.readers = studio.current.readers
  made
}

pub fn start_sample(sample: Sample) {
  studio.catch_up()
  switch_to(picture_for(sample))
}

pub fn start_blank(format: Format) {
  studio.catch_up()
  var blank = Picture(format, readers: studio.current.readers)
  _ = blank.add_region()
  switch_to(blank)
}

pub action open(file: File) {
  queue if running

  text = await Files.read_text(file)
  match json.try_decode<Picture>(text else "") {
    some(opened) => switch_to(opened)
    none => toasts.show("That isn't a picture that was saved from this page.", kind: :error)
  }
}

pub fn save() {
  download("picture.json", "application/json", json.encode(studio.current))
}

pub fn download(name: Str, content_type: Str, text: Str) {
  full_name = "{studio.current.caption.heading()} - {name}"
  Files.download(Files.from_bytes(full_name, content_type, text))
}

// An untouched example is no loss, but a file brings its own settings for the readers.
fn would_lose_work(next: Picture) -> Bool {
  readers = studio.current.readers
  loses_settings = readers != next.readers and readers != Readers {}
  loses_settings or not Sample.all.any(sample => picture_for(sample) == studio.current)
}

action switch_to(next: Picture) {
  queue if running

  studio.catch_up()
  if would_lose_work(next) {
    question = "Replace {studio.current.caption.heading()}?"
    detail = "This browser keeps one picture at a time. Save a copy first if you'll want it again."
    if not await dialog.confirm(question, detail: detail, accept: "Replace") { return }
  }

  picking.stop()
  studio.change(it => it = copy next)
}
