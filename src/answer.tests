import ./helpers { graph_of }
import ./machine { Machine }

fn shown(graph: Str, item_limit: ItemLimit) -> Text {
  var machine = Machine(graph_of(graph), 100)
  match machine.run(100, item_limit, (_, _) => {}) {
    :answer(pieces) => text(pieces)
    :fault(failure) => failure.fault.name
    :out_of_cells | :rewrite_limit => "stopped"
  }
}

test shown {
  "[]", 1                           => "[]"
  ": 1 (: 2 [])", 3                 => "[1, 2]"
  ": 1 (: 2 [])", 2                 => "[1, 2, ...]"
  ": 1 (W W W)", 1                  => "[1, ...]"
  ": 1 (W W W)", 2                  => "stopped"
  ": [] []", 1                      => "[[], ...]"
  ": [] []", 2                      => "[[]]"
  ": (: (/ 1 0) []) []", 1          => "[[...], ...]"
  ": (: 1 []) (: K [])", 2          => "[[1, ...], ...]"
  ": (: 1 []) (: K [])", 3          => "[[1], a function, ...]"
  ": (: 1 []) (: K [])", 4          => "[[1], a function]"
  "Y (: true)", 3                   => "[true, true, true, ...]"
  ": 1 2", 1                        => "[1, ...]"
  ": 1 2", 2                        => "not_a_list"
  ": (: 1 (: 2)) []", 9             => "not_a_list"
  ": (/ 1 0) (head [])", 9          => "division_by_zero"
  "#0 where #0 = : (head #0) []", 9 => "self_dependent"
}
