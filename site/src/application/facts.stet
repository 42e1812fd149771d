// Details that are printed side by side, each under its label.
import ../rules/parties { is_filled }

pub view Facts(children: view(), ...dl) {<dl ...>children()</dl>}

pub view Fact(label: Str, value: Str) {
  <div><dt>{or_dash(label)}</dt><dd>{or_dash(value)}</dd></div>
}

fn or_dash(text: Str) -> Text {
  if is_filled(text) { text } else { "—" }
}
