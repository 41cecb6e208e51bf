// Drives sixteen strings of WS2812B lights at once, and keeps each branch of their wiring within
// its current limit.
//
// Describe the float with `Wiring.new`, give that to `Driver.new`, and call `show` for each frame.
// The driver reaches its hardware through the port in dma.stet, which simulator.stet provides.

pub module

import ./src/climb
import ./src/color
import ./src/driver
import ./src/output
import ./src/wiring

pub type Driver = driver.Driver
pub type Report = driver.Report
pub type SettingError = driver.SettingError
pub type RiseOutOfRange = driver.RiseOutOfRange
pub type Color = color.Color
pub type Levels = color.Levels
pub type Scale = color.Scale
pub type Rise = climb.Rise
pub type Branch = wiring.Branch
pub type Section = wiring.Section
pub type Priority = wiring.Priority
pub type Setting = wiring.Setting
pub type Draw = wiring.Draw
pub type Wiring = wiring.Wiring
pub type WiringError = wiring.WiringError
pub type StringNumber = wiring.StringNumber
pub type Span = wiring.Span
pub type Circuit = wiring.Circuit
pub type TooLate = output.TooLate

// The scale of a section that isn't dimmed.
pub const full_scale = color.full_scale
