// The pairs of paper to choose from: a dark sheet to cut, and a light one to lay it on.
import json { Json }

pub table Stock | label: Str | dark: Literal | light: Literal {
  ink           | "Ink"      | "#1c1a1f"     | "#f7f1e3"
  indigo        | "Indigo"   | "#1b2a5c"     | "#eef2f4"
  pine          | "Pine"     | "#143b30"     | "#f2f0d5"
  oxblood       | "Oxblood"  | "#591420"     | "#fbe9dc"
  plum          | "Plum"     | "#361a47"     | "#fbeab8"
}

pub Stock is Json
