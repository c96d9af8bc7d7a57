import widgets/shortcuts { KeyCaps }

pub view Keys() {
  <ul aria-label="Keys">
    <li><KeyCaps keys="left"/><KeyCaps keys="right"/>"steer"</li>
    <li><KeyCaps keys="up"/>"go"</li>
    <li><KeyCaps keys="down"/>"brake"</li>
    <li><KeyCaps keys="space"/>"handbrake"</li>
    <li><KeyCaps keys="p"/>"pause"</li>
    <li><KeyCaps keys="m"/>"sound"</li>
  </ul>
}
