import ./picture/frame
import ./picture/hall { Hall, Referee }
import ./picture/wrestlers { Wrestlers }
import ./rules/bout { Bout }
import ./rules/roster { build_of }

view Page() {
  live bout = Bout(build_of(roster.player), build_of(:mochiyama))

  <main>
    <svg
      viewBox="{frame.left} {frame.top} {frame.width} {frame.height}"
      role="img"
      aria-label="The ring"
      style.background-color="#2b2030"
      style.height="100vh"
      style.width="100%"
    >
      <Hall/>
      <Referee winner={none}/>
      <Wrestlers east={@bout.east} west={@bout.west} rival={:mochiyama}/>
    </svg>
  </main>
}
