// A slow model, written from the spec's words, which calls none of the code that it checks. An
// approval remembers every input that it depended on, and stands for as long as those are the same.
import json
import ./balance { Imbalance }
import ./design { Airflow, AirflowKind, Design, LitresPerSecond, Name }

// Each input's JSON, by the name that a list of changes gives it.
pub type Inputs = Map<Text, Text>

// Pieces are named as they are in a request. `rejections` has each piece's newest one, until the
// piece is approved, whether or not it's still in the design.
pub data Model {
  design: Design,
  approved: Map<Text, Inputs> = Map(),
  rejections: Map<Text, Text> = Map(),
}

pub fn Model.owner(self, node: Str) -> Text {
  match @design.nodes.get(node) {
    none => "nobody"
    some(:room(_)) => "room:{node}"
    some(:junction(ductwork)) | some(:fan(ductwork)) => "branch:{ductwork.branch}"
  }
}

pub fn Model.pieces(self) -> List<Text> {
  if @design.nodes.is_empty() { return [] }
  Set.of(@design.nodes.keys().map(node => @owner(node))).keys() + ["system"]
}

pub fn Model.directly_under(self, piece: Str) -> List<Text> {
  if piece == "system" { return @pieces().filter(other => other != piece) }
  if piece.starts_with("room:") { return [] }

  var served = List<Text>()
  for _, airflow in @design.airflows {
    if airflow.kind is :supply and @owner(airflow.from) == piece {
      served.push_unique(@owner(airflow.to))
    }

    if airflow.kind is :extract and @owner(airflow.to) == piece {
      served.push_unique(@owner(airflow.from))
    }
  }

  served.filter(other => other != piece and other != "nobody")
}

fn Model.all_under(self, piece: Str) -> List<Text> {
  var found = @directly_under(piece), done = 0
  while done < found.size {
    for lower in @directly_under(found[done]) { found.push_unique(lower) }
    done += 1
  }

  found
}

fn Model.covered_nodes(self, piece: Str) -> List<Name> {
  owners = @all_under(piece) + [piece]
  @design.nodes.keys().filter(node => owners.has(@owner(node)))
}

fn Model.inputs_at(self, nodes: [Name]) -> Inputs {
  var inputs = Inputs()
  inputs["tolerance"] = json.encode(@design.tolerance)
  for node in nodes { inputs["node:{node}"] = json.encode(@design.nodes[node]) }
  for name, airflow in @design.airflows {
    if nodes.has(airflow.from) or nodes.has(airflow.to) {
      inputs["airflow:{name}"] = json.encode(airflow)
    }
  }

  inputs
}

fn Model.covered_inputs(self, piece: Str) -> Inputs { @inputs_at(@covered_nodes(piece)) }

pub fn Model.own_inputs(self, piece: Str) -> Inputs {
  @inputs_at(@design.nodes.keys().filter(node => piece == "system" or @owner(node) == piece))
}

// README.md's table of what each kind of airflow may join.
pub fn Model.fits(self, airflow: Airflow) -> Bool {
  (from, to) = (@owner(airflow.from), @owner(airflow.to))
  (from_room, to_room) = (from.starts_with("room:"), to.starts_with("room:"))
  airflow.from != airflow.to and match airflow.kind {
    :supply => (airflow.from == "outdoors" or from.starts_with("branch:")) and to != "nobody"
    :extract => from != "nobody" and (airflow.to == "outdoors" or to.starts_with("branch:"))
    :transfer => from_room and to_room
  }
}

// A node, and those that it passes supply on to, or draws extract from, however indirectly.
fn Model.toward_rooms(self, node: Name, kind: AirflowKind) -> List<Name> {
  var found: List<Name> = [node], done = 0
  while done < found.size {
    for _, each in @design.airflows {
      (outer, inner) = if kind is :supply { (each.from, each.to) } else { (each.to, each.from) }
      if each.kind == kind and outer == found[done] { found.push_unique(inner) }
    }

    done += 1
  }

  found
}

fn Model.serves_a_room(self, node: Name, kind: AirflowKind) -> Bool {
  @toward_rooms(node, kind).any(each => @owner(each).starts_with("room:"))
}

// README.md's rule about a duct in the middle of a run of the other kind.
fn Model.breaks_a_run(self, duct: Airflow) -> Bool {
  if not [duct.from, duct.to].all(end => @owner(end).starts_with("branch:")) { return false }
  (other, outer, inner) = if duct.kind is :supply {
    (AirflowKind.extract, duct.from, duct.to)
  } else {
    (AirflowKind.supply, duct.to, duct.from)
  }

  beyond = @toward_rooms(inner, duct.kind)
  @serves_a_room(outer, other)
    and not @serves_a_room(outer, duct.kind)
    and @design.airflows.any((_, each) => {
      each.kind == other and beyond.has(if other is :supply { each.to } else { each.from })
    })
}

pub fn Model.is_valid(self) -> Bool {
  not @design.nodes.has("outdoors")
    and @design.airflows.all((_, airflow) => @fits(airflow) and not @breaks_a_run(airflow))
    and @pieces().all(piece => not @all_under(piece).has(piece))
}

pub fn Model.imbalances(self, piece: Str) -> List<Imbalance> {
  @covered_nodes(piece).filter_map(node => {
    var air_in: LitresPerSecond = 0, air_out: LitresPerSecond = 0
    for _, airflow in @design.airflows {
      if airflow.to == node { air_in += airflow.flow }
      if airflow.from == node { air_out += airflow.flow }
    }

    if air_in <= air_out + @design.tolerance and air_out <= air_in + @design.tolerance {
      return none
    }

    Imbalance { node, air_in, air_out, difference: air_in - air_out }
  })
}

// What a reviewer is told, with the pieces that are waited for in sorted order.
pub type Answer =
  | approved
  | no_such_piece
  | already_approved
  | invalid_design
  | unbalanced(List<Imbalance>)
  | waiting_for(List<Text>)

pub fn Model.approve(edit self, piece: Str) -> Answer {
  if not @pieces().has(piece) { return :no_such_piece }
  if @approved.has(piece) { return :already_approved }
  if not piece.starts_with("room:") and not @is_valid() { return :invalid_design }
  if not @imbalances(piece).is_empty() { return :unbalanced(@imbalances(piece)) }
  if @all_under(piece).any(lower => not @approved.has(lower)) {
    return :waiting_for(@directly_under(piece).filter(lower => not @approved.has(lower)).sorted())
  }

  @approved[piece] = @covered_inputs(piece)
  @rejections.swap_remove(piece)
  :approved
}

pub fn Model.revise(edit self, next: Design) {
  @design = next
  @approved = @approved.filter((piece, inputs) => @covered_inputs(piece) == inputs)
}

// `shown` is what the overview should show of this rejection.
pub fn Model.reject(edit self, rejected: Str, shown: Str) {
  @rejections[rejected] = shown
  @approved =
    @approved.filter((piece, _) => piece != rejected and not @all_under(piece).has(rejected))
}

pub fn Model.standing(self) -> List<Text> { @approved.keys().sorted() }

pub fn Model.shown_rejections(self) -> Map<Text, Text> {
  @rejections.filter((piece, _) => @pieces().has(piece))
}

fn changes_between(before: Inputs, after: Inputs) -> Text {
  names = Set.of(before.keys() + after.keys()).keys().sorted()
  changes = names.filter(name => before.get(name) != after.get(name)).map(name => {
    `{"input":`
      + json.quote(name)
      + `,"before":`
      + (before.get(name) else "null")
      + `,"after":`
      + (after.get(name) else "null")
      + "}"
  })

  "[{changes.join(",")}]"
}

fn object_of(inputs: Inputs, prefix: Str) -> Text {
  names = inputs.keys().sorted().filter(name => name.starts_with(prefix))
  "\{" + names.map(name => "{json.quote(name.trim_prefix(prefix))}:{inputs[name]}").join(",") + "}"
}

// A notice's number, kind, piece and `approved_on`, and then its JSON.
pub data Told { headline: Text, nodes: Text, airflows: Text, changes: Text? }

// What the site has been told. This never looks at a decision: it compares the approvals before and
// after each request.
pub data Site {
  told: List<Told> = [],
  latest_kind: Map<Text, Text> = Map(),
  newest_approval: Map<Text, (Int, Model)> = Map(),
}

pub fn Site.observe(edit self, was: Model, now: Model, revision: Int) {
  for piece in was.standing() {
    if piece != "system" and not now.approved.has(piece) { @tell("stop", piece, none) }
  }

  for piece in now.standing().filter(each => not was.approved.has(each)) {
    previous = copy @newest_approval.get(piece)
    @newest_approval[piece] = (revision, Model { design: now.design })
    if piece == "system" {
      for other in @latest_kind.keys().sorted() {
        if @latest_kind[other] == "stop" and not now.pieces().has(other) {
          @tell("removed", other, none)
        }
      }
    } else if previous is some((_, before)) {
      @tell("resume", piece, changes_between(before.own_inputs(piece), now.own_inputs(piece)))
    }
  }
}

fn Site.tell(edit self, kind: Str, piece: Str, changes: Text?) {
  (revision, model) = @newest_approval[piece]
  own = model.own_inputs(piece)
  @latest_kind[piece] = kind
  @told.push(Told {
    headline: "{@told.size + 1} {kind} {piece} {revision}",
    nodes: object_of(own, "node:"),
    airflows: object_of(own, "airflow:"),
    changes,
  })
}

// Returns the revision that the piece was last approved on, and the JSON of its changes since.
pub fn Site.changes(self, now: Model, piece: Str) -> (Int, Text)? {
  (revision, was) = try @newest_approval.get(piece)
  (revision, changes_between(was.covered_inputs(piece), now.covered_inputs(piece)))
}
