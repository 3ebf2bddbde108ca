// Reads the feed over HTTP. The program lends the site, so it alone chooses the council's host and
// holds the credential.

pub module

import grants
import ./councilfeed { Checkpoint, Council, Page }

pub data WebCouncil { site: grants.SiteClient = grants.site("council") }

pub WebCouncil is Council {
  fn records_after(self, checkpoint: Checkpoint) -> Council.records_after uses Clock, Site, tasks {
    page = @site.get_json<Page>("/records?after={checkpoint}") catch e {
      return :failed(e.operator_message())
    }

    :page(page)
  }
}
