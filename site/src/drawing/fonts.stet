// The sizes of the names in the drawings, in the glass's millimeters. A sheet's drawing is smaller
// than the one on the screen, so its areas' names are larger.
pub const windshield_area = 24
pub const windshield_driver = 26
pub const sheet_area = 42
