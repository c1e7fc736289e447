// The frame around every screen.
import calls { CallError }
import icons { Icon }
import router
import ./parts/beetles { Logo }
import ./parts/shapes { Shapes }
import ./screens/desk

pub view Layout(children: view()) {
  live section = router.segments().first() else ""

  <div class="shell">
    <header>
      <a class="brand" href="/"><Logo/>"Beetle Loans"</a>
      <nav>
        <a href="/" aria-current={if @section is "" | "lots" { "page" }}>
          <Icon name={icons.microscope}/>"Desk"
        </a>
      </nav>
    </header>
    <main class="flow">children()</main>
  </div>
  <Shapes/>
}

view NotFound(error: CallError) at else in Layout {
  <title>"Not found"</title>
  <div class="empty">
    <h1>{error.message}</h1>
    <a href="/">"Back to the desk"</a>
  </div>
}
