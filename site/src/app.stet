import ./cruises

live casts = cruises.make_casts(1872, 6000)

view Page() {
  <main class="flow"><h1>"{@casts.size.with_commas()} casts"</h1></main>
}
