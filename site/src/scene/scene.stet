// The whole picture, from back to front.
import ../ripples { Ripple }
import ../rules/ferry { Landing }
import ../rules/logbook { Logbook }
import ../rules/pail { Aim }
import ../rules/voyage { Voyage }
import ./backdrop { Backdrop }
import ./course { Course }
import ./crossing { Ferry, Jetty, Rope }
import ./throwing { Arc, EarlierAim, Miller, Ripples, Spray }
import ./waterwheel { Waterwheel }

pub view Scene(voyage: Voyage, aim: Aim?, future: Logbook?, earlier_aim: Aim?, ripples: [Ripple]) {
  <Backdrop/>
  for landing in Landing.all {
    <Jetty landing={landing} is_next={voyage.next_landing() == landing}/>
  }
  <Ripples ripples={ripples}/>
  <Rope position={voyage.ferry()}/>
  <Waterwheel wheel={voyage.wheel} loads={voyage.water.loads()}/>
  <Miller
    pails_left={voyage.pails_left}
    has_thrown={voyage.pails_thrown() > 0}
    is_aiming={aim is not none}
  />
  <Spray drops={voyage.water.flight}/>
  if earlier_aim is some(earlier) { <EarlierAim aim={earlier}/> }
  if aim is some(target) { <Arc aim={target}/> }
  if future is some(log) { <Course future={log}/> }
  <Ferry position={voyage.ferry()} passengers={voyage.calls}/>
}
