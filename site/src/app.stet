// The frame around every screen.
import icons { Icon }
import router
import widgets/toasts
import ./parts/beetles { Logo }
import ./parts/labels { Missing }
import ./parts/shapes { Shapes }
import ./screens/bench
import ./screens/desk

pub view Layout(children: view()) {
  live section = router.segments().first() else ""

  <div class="shell">
    <header>
      <a class="brand" href="/"><Logo/>"Beetle Loans"</a>
      <nav>
        <a href="/" aria-current={if @section is "" | "lots" { "page" }}>
          <Icon name={icons.microscope}/>"Desk"
        </a>
      </nav>
    </header>
    <main class="flow">children()</main>
  </div>
  <Shapes/>
  <toasts.ToastList/>
}

view NotFound() at else in Layout { <Missing thing="page"/> }
