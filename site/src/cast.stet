// Everyone who can turn up in a tale. A family is a handful of them.
import json { Json }

pub type Kind = gardener | relative | animal

pub table Who | title: Str     | kind: Kind | strength: u8 {
  parent      | "Mama"         | :gardener  | 3
  child       | "Pip"          | :gardener  | 1
  granny      | "Granny Dot"   | :relative  | 3
  grandpa     | "Grandpa Ivo"  | :relative  | 3
  aunt        | "Aunt Bertha"  | :relative  | 5
  uncle       | "Uncle Boris"  | :relative  | 4
  fig         | "Cousin Fig"   | :relative  | 2
  tilly       | "Cousin Tilly" | :relative  | 2
  maud        | "Auntie Maud"  | :relative  | 4
  cow         | "the cow"      | :animal    | 5
  donkey      | "the donkey"   | :animal    | 5
  pig         | "the pig"      | :animal    | 4
  goat        | "the goat"     | :animal    | 3
  dog         | "the dog"      | :animal    | 3
  cat         | "the cat"      | :animal    | 2
  goose       | "the goose"    | :animal    | 2
  mouse       | "the mouse"    | :animal    | 1
}

pub Who is Json

// The parent and the child always pull, at the front, and ask for nothing.
pub const gardeners: List<Who> = [:parent, :child]

pub fn Who.is_helper(self) -> Bool { self != :parent and self != :child }

pub type Helper = Who where it.is_helper()

claim every who: Who { who.strength > 0 }
