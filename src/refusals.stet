// What a caller is told when a revision or a decision is refused.
import error
import json { Json }
import server/http { Response }
import ./balance { Imbalance }
import ./design { Flow }
import ./faults { Fault }
import ./pieces { Piece }
import ./review { Refusal }

pub fn outdated() -> error.Error {
  error.conflict("that isn't the project's latest revision", code: "outdated_revision")
}

pub fn no_such_piece() -> error.Error {
  error.new(404, "the design has no such piece", code: "no_such_piece")
}

data Invalid is Json { error: Text = "invalid_design", message: Text, faults: List<Fault> }

pub fn invalid_design(take faults: List<Fault>) -> Response {
  http.json(422, json.encode(Invalid { message: "the design has faults", faults }))
}

data Unbalanced is Json {
  error: Text = "unbalanced",
  message: Text,
  tolerance: Flow,
  imbalances: List<Imbalance>,
}

data Waiting is Json {
  error: Text = "waiting_for_approvals",
  message: Text,
  waiting_for: List<Piece>,
}

pub fn of_approval(refusal: Refusal, tolerance: Flow) -> Response {
  match refusal {
    :own_work => fail error.forbidden("you have worked on this design", code: "own_work")
    :outdated => fail outdated()
    :no_such_piece => fail no_such_piece()
    :already_approved => fail error.conflict("it's already approved", code: "already_approved")
    :invalid_design(faults) => invalid_design(faults)
    :unbalanced(imbalances) => {
      message = "air in doesn't match air out"
      http.json(409, json.encode(Unbalanced { message, tolerance, imbalances }))
    }
    :waiting_for(waiting_for) => {
      message = "what it builds on has to be approved first"
      http.json(409, json.encode(Waiting { message, waiting_for }))
    }
  }
}
