import ./city_window { CityWindow }

view Page() {
  <main class="flow narrow dark"><CityWindow caught={[]}/></main>
}
