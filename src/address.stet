// The keys of the rows that belong to a wall. They're tuples, since the store finds all of a wall's
// rows by a tuple's first part, and can't do that for a record.

// A wall's id, and then a panel's.
pub type PanelAddress = (Text, Text)

pub fn wall_of(panel: PanelAddress) -> Str { panel.0 }
pub fn id_of(panel: PanelAddress) -> Str { panel.1 }

// A scene's id has a type of its own, so that its address can't be taken for a panel's.
pub type SceneId = distinct Text
pub type SceneAddress = (Text, SceneId)

pub fn of_scene(wall_id: Str, scene_id: Str) -> SceneAddress { (wall_id, SceneId(scene_id)) }
