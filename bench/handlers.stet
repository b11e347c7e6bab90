// The two interrupt handlers, as firmware would link them. test/short_interrupts.py measures these.
import dimmer { Board, Dimmer, Edge }

export fn pulse_interrupt(edit light: Dimmer, edge: Edge) uses Board { light.on_pulse(edge) }

export fn alarm_interrupt(edit light: Dimmer) uses Board { light.on_alarm() }
