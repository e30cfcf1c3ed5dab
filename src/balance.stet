// Whether air in matches air out.
import json { Json }
import ./design { Design, LitresPerSecond, Name }

// `difference` is air in less air out, so it's negative where more leaves than arrives.
pub data Imbalance is Json {
  node: Name,
  air_in: LitresPerSecond,
  air_out: LitresPerSecond,
  difference: LitresPerSecond,
}

// These three state the rule for the claims, in hundredths of a litre per second.
pub spec fn air_in(design: Design, node: Str) -> Int {
  design.airflows.values().sum(airflow => if airflow.to == node { airflow.flow.units } else { 0 })
}

pub spec fn air_out(design: Design, node: Str) -> Int {
  design.airflows.values().sum(airflow => if airflow.from == node { airflow.flow.units } else { 0 })
}

pub spec fn is_balanced(design: Design, node: Str) -> Bool {
  air_in(design, node) - air_out(design, node) <= design.tolerance.units
    and air_out(design, node) - air_in(design, node) <= design.tolerance.units
}

pub spec fn is_accurate(design: Design, imbalance: Imbalance) -> Bool {
  not is_balanced(design, imbalance.node)
    and imbalance.air_in.units == air_in(design, imbalance.node)
    and imbalance.air_out.units == air_out(design, imbalance.node)
    and imbalance.difference.units == imbalance.air_in.units - imbalance.air_out.units
}

// Returns an entry for each of these nodes that's out of balance.
pub fn imbalances(design: Design, nodes: [Name]) -> List<Imbalance> {
  claim every node in nodes {
    is_balanced(design, node) or any found in result { found.node == node }
  }

  claim every found in result { nodes.has(found.node) and is_accurate(design, found) }

  totals = totals_of(design)
  var found = List<Imbalance>()
  for node in nodes {
    arriving = totals.arriving.get(node) else 0
    leaving = totals.leaving.get(node) else 0
    difference = arriving - leaving
    if difference.abs() > design.tolerance {
      found.push(Imbalance { node, air_in: arriving, air_out: leaving, difference })
    }
  }

  found
}

// A node that no air enters, or leaves, has no entry.
type Totals { arriving: Map<Name, LitresPerSecond>, leaving: Map<Name, LitresPerSecond> }

fn totals_of(design: Design) -> Totals {
  claim every node: Name {
    (result.arriving.get(node) else 0).units == air_in(design, node)
  }

  claim every node: Name {
    (result.leaving.get(node) else 0).units == air_out(design, node)
  }

  var arriving = Map<Name, LitresPerSecond>(), leaving = Map<Name, LitresPerSecond>()
  airflows = design.airflows.values()
  for done, airflow in airflows {
    invariant every node: Name {
      (arriving.get(node) else 0).units
        == airflows[..done].sum(each => if each.to == node { each.flow.units } else { 0 })
    }

    invariant every node: Name {
      (leaving.get(node) else 0).units
        == airflows[..done].sum(each => if each.from == node { each.flow.units } else { 0 })
    }

    arriving.get_or_insert(airflow.to, 0) += airflow.flow
    leaving.get_or_insert(airflow.from, 0) += airflow.flow
  }

  Totals { arriving, leaving }
}
