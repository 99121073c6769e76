import ./art/doll { Varnish }
import ./screens/welcome { Welcome }

view Page() {
  <div class="page dark">
    <Varnish/>
    <Welcome on.choose={}/>
  </div>
}
