import ./picture/wrestlers { Wrestlers }
import ./rules/bout { Bout }
import ./rules/roster { build_of }

view Page() {
  live bout = Bout(build_of(roster.player), build_of(:mochiyama))

  <main>
    <svg viewBox="-320 -295 640 510" role="img" aria-label="The ring">
      <Wrestlers east={@bout.east} west={@bout.west} rival={:mochiyama}/>
    </svg>
  </main>
}
