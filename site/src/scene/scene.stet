// The whole picture, from back to front.
import ../rules/ferry { Landing }
import ../rules/voyage { Voyage }
import ./backdrop { Backdrop }
import ./crossing { Ferry, Jetty, Rope }
import ./waterwheel { Waterwheel }

pub view Scene(voyage: Voyage) {
  <Backdrop/>
  for landing in Landing.all {
    <Jetty landing={landing} is_next={voyage.next_landing() == landing}/>
  }
  <Rope position={voyage.ferry()}/>
  <Waterwheel wheel={voyage.wheel} loads={voyage.water.loads()}/>
  <Ferry position={voyage.ferry()} passengers={voyage.calls}/>
}
