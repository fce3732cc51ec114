// The file that a command is given, which is an image or a program's text.
import io
import ./compiler
import ./graph { Graph }
import ./image
import ./status { Refusal }

pub type Input = image(Graph) | program(path: Path, text: Text)

pub fn Input.read(path: Path) -> Input {
  bytes = io.read(path)
  if image.is_meant_as_image(bytes) {
    graph = image.decode(bytes) catch e { fail Refusal { message: "{path} is damaged: {e}" } }
    return :image(graph)
  }

  text = bytes.into_text()
    else fail Refusal { message: "{path} is neither an image nor UTF-8 text" }

  :program(path, text)
}

pub fn Input.into_graph(take self) -> Graph {
  match take self {
    :image(graph) => graph
    :program(path, text) => compiler.compile(text.trim_prefix("\u{feff}")) catch e {
      fail Refusal { message: "{path}:{e.line}:{e.column}: {e.message}" }
    }
  }
}
