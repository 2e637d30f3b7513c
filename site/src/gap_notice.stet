// Points out a gap, in the same words on every screen.
import icons { Icon }
import ./rules/consequences { gap_warning }
import ./rules/plan { Share }

pub view GapNotice(gap: Share, children: view()) {
  <div class="gap">
    <Icon name={icons.triangle_alert}/>
    <div><p>{gap_warning(gap)}</p>children()</div>
  </div>
}
