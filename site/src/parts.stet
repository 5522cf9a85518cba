// Small pieces that several screens draw.
import icons { Icon }
import widgets/relative_time { RelativeTime }

pub view Byline(name: Str, at: Moment) {
  <span class="byline">"{name} · " <RelativeTime at={at} is_past={true}/></span>
}

pub view UnclearBadge() {
  <span class="badge warning"><Icon name={icons.triangle_alert}/>"Unclear"</span>
}
