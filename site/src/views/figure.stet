// A line of a <dl>, with a name at one end and its value at the other.
pub view Figure(name: Str, children: view(), ...div) {
  <div ...><dt>{name}</dt><dd>children()</dd></div>
}
