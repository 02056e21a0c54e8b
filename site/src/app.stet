// Price a Bus Service: routes and frequencies go in, and buses, hours and pesos come out.
import icons { Icon }
import site
import ./views/service { Service }
import ./views/totals { Totals }

const config = site.Config { base: "./" }

view Page() {
  <div class="page">
    <h1><Icon name={icons.bus_front}/>"Price a Bus Service"</h1>
    <Totals/>
    <Service/>
  </div>
}
