import widgets/shortcuts { KeyCaps }
import ../sound/sound

pub view Keys() {
  <ul aria-label="Keys">
    <li><KeyCaps keys="left"/><KeyCaps keys="right"/>"steer"</li>
    <li><KeyCaps keys="up"/>"go"</li>
    <li><KeyCaps keys="down"/>"brake"</li>
    <li><KeyCaps keys="space"/>"handbrake"</li>
    <li><KeyCaps keys="p"/>"pause"</li>
    <li><KeyCaps keys="m"/>"sound is {if sound.is_on { "on" } else { "off" }}"</li>
  </ul>
}
