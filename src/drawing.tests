// Draws layouts at random, in versions that differ by a few edits, and defaults for them.
import json
import random { Rng }
import ./model { Meaning, Member, Model, Named }

// Each version of one `seed` makes nearly all of the same choices.
pub fn layout(seed: u64, version: Int) -> Model {
  var artist = Artist { edits: random.new(seed +% u64(version) *% 0x9e37_79b9) }
  artist.draw(Place { space: "top", seed, depth: 0 }, at_top: true)
}

// A place has its own seed, so that an edit elsewhere doesn't change what's drawn there.
data Place { space: Text, seed: u64, depth: Int }

fn Place.inside(self, step: Int) -> Place {
  Place { space: "{@space}.p{step}", seed: @seed *% 31 +% u64(step + 1), depth: @depth + 1 }
}

type Artist { edits: Rng, records: List<Text> = [] }

fn Artist.pick(edit self, edit usual: Rng, choices: Int) -> Int {
  choice = usual.below(choices)
  if @edits.below(12) == 0 { @edits.below(choices) } else { choice }
}

fn Artist.draw(edit self, place: Place, at_top: Bool = false) -> Model {
  var usual = random.new(place.seed)
  kind = if at_top {
    9
  } else {
    @pick(edit usual, if place.depth < 4 { 10 } else { 5 })
  }

  meaning = Meaning.all.get(@pick(edit usual, 12)) else :plain
  is_renamed = not at_top and @pick(edit usual, 2) == 0
  named = Named {
    space: place.space,
    name: if is_renamed { "Y" } else { "X" },
    aliases: if @pick(edit usual, 2) == 0 { ["W", "X"] } else { [] },
  }

  match kind {
    0 | 1 => :scalar(model.scalars[@pick(edit usual, model.scalars.size)], meaning)
    2 => :bytes(named, 4 + 4 * @pick(edit usual, 2), meaning)
    3 => {
      symbols: List<Text> = ["A", "B", "C"]
      :symbols(named, copy symbols[@pick(edit usual, 3)..], @pick(edit usual, 3) == 0)
    }
    4 => :again(@records[@pick(edit usual, 60) % @records.size])
    5 => :list(@draw(place.inside(0)))
    6 => :table(@draw(place.inside(0)))
    7 => @draw_union(place, 1 + @pick(edit usual, 3))
    else => @draw_record(place, named, edit usual)
  }
}

fn Artist.draw_union(edit self, place: Place, count: Int) -> Model {
  var branches = List<Model>()
  for step in 0..count {
    known = @records.size
    branch = @draw(place.inside(step))
    if branch is :either(_) or branches.any(other => other.kind() == branch.kind()) {
      @records.truncate(known)
    } else {
      branches.push(branch)
    }
  }

  :either(branches + if branches.is_empty() { [Model.scalar("null", :plain)] } else { [] })
}

fn Artist.draw_record(edit self, place: Place, named: Named, edit usual: Rng) -> Model {
  @records.push(named.full())
  var members = List<Member>()
  for step in 0..3 {
    is_absent = @pick(edit usual, 4) == 0
    name = if @pick(edit usual, 3) == 0 { "new{step}" } else { "f{step}" }
    aliases: List<Text> = if @pick(edit usual, 2) == 0 { ["f{step}", "f0"] } else { [] }
    has_default = @pick(edit usual, 2) == 0
    if is_absent { continue }
    members.push(Member { name, model: @draw(place.inside(step)), has_default, aliases })
  }

  :fields(named, members)
}

const stray_values = ["null", "true", "0", `""`, `"A"`, "[]", `{}`]

// Returns JSON that's shaped like `model`, apart from a few fields left out and stray values. It
// may take any branch of a union, and get a fixed type's length wrong.
pub fn default(model: Model, top: Model, edit rng: Rng, depth: Int = 0) -> Text {
  if depth > 5 or rng.below(12) == 0 { return stray_values[rng.below(stray_values.size)] }
  match model.resolved(top) {
    :either(models) => default(models.get(rng.below(8)) else models[0], top, edit rng, depth)
    :bytes(_, size, _) => {
      length = [size / 2, size - 1, size + 1].get(rng.below(24)) else size
      json.encode(["x", "ÿ"][rng.below(2)].repeat(length))
    }
    :list(item) =>
      json.raw_list(List.filled_by(rng.below(3), _ => default(item, top, edit rng, depth + 1)))
    :table(item) => json.object().raw("f0", default(item, top, edit rng, depth + 1)).finish()
    :fields(_, members) => {
      var object = json.object()
      for member in members {
        if rng.below(6) == 0 { continue }
        object = object.raw(member.name, default(member.model, top, edit rng, depth + 1))
      }

      object.finish()
    }
    else => model.default()
  }
}
