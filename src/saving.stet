// Names and saves a run's files. It never replaces the user's own work, and a save that stops
// partway never leaves the files of two bracelets.
import cli
import io
import ./bracelet/chart { Chart }
import ./bracelet/color { Palette }
import ./formats/chart_picture
import ./formats/motif_file { Design }
import ./formats/preview
import ./formats/seal

// The files are named after the drawing. With no folder, they go in the current one.
pub data Destination { drawing: cli.File, folder: cli.File? }

pub data NotSaved { message: Text }

// Saves the two pictures. Returns a line that tells the user so.
pub fn save_chart(destination: Destination, chart: Chart, palette: Palette) -> Text {
  save(destination, draw_pictures(motif_name(destination.drawing.text()), chart, palette))
}

// Saves a changed motif and its two pictures. Returns a line that tells the user so.
pub fn save_nearest(destination: Destination, chart: Chart, palette: Palette) -> Text {
  name = "{motif_name(destination.drawing.text())}-nearest"
  text = motif_file.write(Design { motif: chart.motif, palette })
  changed = Output { name: "{name}.txt", contents: seal.add_to(text), is_sealed: true }
  save(destination, [changed] + draw_pictures(name, chart, palette))
}

// The file's name, without its folder or its extension.
fn motif_name(path: Str) -> Str {
  file = path.cut_last('/').1 else path
  stem = file.cut_last('.').0
  if stem.is_empty() { file } else { stem }
}

expect motif_name(each("heart", "heart.txt", "../a.b/heart", "/a/heart.txt")) == "heart"
expect motif_name(".heart") == ".heart"

// A file to save. A sealed one only replaces a file whose seal is unbroken.
data Output { name: Text, contents: Text, is_sealed: Bool = false }

fn draw_pictures(name: Str, chart: Chart, palette: Palette) -> List<Output> {
  [
    Output { name: "{name}-chart.svg", contents: chart_picture.draw(chart, palette, name) },
    Output { name: "{name}-preview.svg", contents: preview.draw(chart, palette, name) },
  ]
}

// Changes no file if any of them would replace the user's own work. Returns a line that lists them.
//
// All but the first are emptied before any is written. So a sealed file has to come first, or a run
// that stopped could leave it empty, and the next would take that for an edit.
fn save(destination: Destination, outputs: [Output]) -> Text {
  require outputs.size >= 2, outputs[1..].all(output => not output.is_sealed)
  claim before io.save(file, _, _) {
    io.is_same_file(destination.drawing.path(), file) returned false
  }

  {
    for at, output in outputs {
      invariant every done in 0..at {
        io.is_same_file(
          destination.drawing.path(),
          destination.path_of(outputs[done]),
        ) returned false
      }

      check_replaceable(destination, output)
    }

    io.make_folders(destination.folder_path())

    // If the run stops partway, earlier pictures mustn't be left beside a new file. They're emptied
    // and not removed, so that one that's write-protected is left alone.
    for output in reverse outputs[1..] { io.save(destination.path_of(output), "") }
    for output in outputs { io.save(destination.path_of(output), output.contents) }
  } catch io.Error(e) {
    fail NotSaved { message: "{e}" }
  }

  (names, last) = (outputs.map(output => output.name), outputs.size - 1)
  "Saved {names[..last].join(", ")} and {names[last]}{destination.place()}\n"
}

fn check_replaceable(destination: Destination, output: Output) {
  file = destination.path_of(output)
  problem = if io.is_same_file(destination.drawing.path(), file) {
    "is the drawing itself: rename it, or use another --out"
  } else if output.is_sealed and not is_missing_or_sealed(file) {
    "isn't as --nearest saved it: rename or remove it"
  } else {
    return
  }

  fail NotSaved { message: "{output.name}{destination.place()} {problem}" }
}

// Anything but a plain file is left unread, since a pipe could keep the run waiting.
fn is_missing_or_sealed(file: Path) -> Bool {
  found = io.stat(file) else return not io.exists(file)  // A link may lead nowhere.
  found.kind is :file and seal.is_unbroken(io.read(file))
}

fn Destination.folder_path(self) -> Path { @folder?.path() else "." }

fn Destination.path_of(self, output: Output) -> Path { "{@folder_path()}/{output.name}" }

fn Destination.place(self) -> Text {
  if @folder is some(folder) { " in {folder.text()}" } else { "" }
}
