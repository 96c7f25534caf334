// What the marks in a lane mean.
import ./chips { Badge, Unknown }

pub view Key() {
  <section class="key" aria-label="How to read a lane">
    <p><span class="sample"><Badge kind={:slip}/></span>"Used by a step"</p>
    <p><span class="sample"><span class="tick kind-slip"></span></span>"A badge's true time"</p>
    <p><span class="sample"><Badge kind={:shift} is_faint={true}/></span>"Another event"</p>
    <p><span class="sample"><Badge kind={:stop} is_absent={true}/></span>"Hadn't come by then"</p>
    <p><span class="sample"><Unknown/></span>"Too soon to tell"</p>
    <p><span class="sample spoiler"><Badge kind={:obstacle}/></span>"Spoiled a step"</p>
    <p><span class="sample"><span class="standing"></span></span>"Standing still"</p>
    <p><span class="sample"><span class="unlogged"></span></span>"The log was cut off"</p>
    <p><span class="sample"><span class="finished"></span></span>"The run finished"</p>
  </section>
}
