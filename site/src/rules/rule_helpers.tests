// Steps that the rules' tests share.
import time { Date }
import ./outlook { Outlook, look_ahead }
import ./outset { Outset }
import ./plan { Plan }
import ./preview { Preview }
import ./standing { set_out }

pub fn outset_on(today: Date, plan: Plan) -> Outset {
  :known(outset) = set_out(plan, today) else panic("the log has no mistake")
  outset
}

pub fn outlook_on(today: Date, plan: Plan) -> Outlook {
  :ready(outlook) = look_ahead(plan, today) else panic("the plan has an answer")
  outlook
}

// What the calendar shows, at the pace that the page suggests.
pub fn calendar(outlook: Outlook) -> Preview {
  Preview.of(outlook.plan, outlook.outset, outlook.suggested)
}
