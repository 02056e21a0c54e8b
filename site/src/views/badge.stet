import ../rules/route { Route }

// A route's name on its color, as it would be on a windshield.
pub view Badge(route: Route) {
  <span class="route-badge color-{route.color}">{route.name}</span>
}
