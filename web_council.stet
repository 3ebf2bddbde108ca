// Reads the feed and sends changes over HTTP. The program lends the site, so it alone chooses the
// council's host and holds the credential.

pub module

import grants
import json
import ./councilfeed { Answer, ChangeRequest, Checkpoint, Council, Inbox, Page }

pub data WebCouncil { site: grants.SiteClient = grants.site("council") }

pub WebCouncil is Council {
  fn records_after(self, checkpoint: Checkpoint) -> Council.records_after uses Clock, Site, tasks {
    page = @site.get_json<Page>("/records?after={checkpoint}") catch e {
      return :failed(e.operator_message())
    }

    :page(page)
  }
}

pub WebCouncil is Inbox {
  fn submit(self, request: ChangeRequest) -> Inbox.submit uses Clock, Site, tasks {
    // With `:once`, it isn't repeated even if the site's client retries its other calls.
    answer = @site.post_json<Answer>("/changes", json.encode(request), :once) catch e {
      return :failed(e.operator_message())
    }

    :answered(answer)
  }
}
